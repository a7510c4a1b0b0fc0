// How the updater is getting on, for the `status` command.
import zone { Zone }
import ./wording { moment_text }

pub type Stage = no_menu | sending | up_to_date | behind(since: Moment, reason: Text)

pub shared port Progress = Tracker { record, text }

pub type Tracker { stage: Stage = :no_menu }

pub fn Tracker.new() -> Tracker { Tracker {} }

// The registers stay behind, as of the first failure, until an update succeeds.
pub fn Tracker.record(edit self, take stage: Stage) {
  @stage = match (@stage, stage) {
    (:behind(_, _), :sending) => return
    (:behind(since, _), :behind(_, reason)) => :behind(since, reason)
    else => stage
  }
}

pub fn Tracker.text(self, local: Zone) -> Text {
  match @stage {
    :no_menu => "waiting for head office's menu"
    :sending => "updating the registers"
    :up_to_date => "the registers are up to date"
    :behind(since, reason) =>
      "the registers have been behind since {moment_text(since, local)}: {reason}"
  }
}
