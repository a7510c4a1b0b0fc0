# Temporary Menu Changes
A daemon that layers a branch's timed price and availability changes over head office's menu.
