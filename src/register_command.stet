// Runs the command that updates the registers.
import cli
import error
import exec
import json
import ./registers { Update }
import ./strays { Mark }

const longest_wait_for_strays = 1s

pub data RegisterCommand { program: cli.Setting, timeout: Duration }

pub fn RegisterCommand.send(self, update: Update, mark: Mark, may_have_strays: Bool) {
  claim before exec.run(input: line) { line == "{json.encode(update)}\n".bytes }
  claim before exec.run(options: options) {
    last Mark.limits(mark) returned limits and options.limits == limits
  }

  // An update is always tried, but counts only if no earlier run was left when it began.
  claim exec.run called
  claim before Mark.kill_all(_, _) { exec.run never called }
  claim succeeds
    == ((last exec.run returned run and run.status is :exited(0))
      and (not may_have_strays or last Mark.kill_all(mark, _) returned true))

  is_alone = not may_have_strays or mark.kill_all(@patience_with_strays())
  @run(update, mark)
  if not is_alone { fail error.other("an earlier run may still be going") }
}

// An old run may hold an edit up for no longer than `--timeout`. An edit that comes just as one
// wait begins has to sit through the next update's too, so each wait gets half.
fn RegisterCommand.patience_with_strays(self) -> Duration {
  min(@timeout / 2, longest_wait_for_strays)
}

// Runs the command once, and fails unless it exits with 0 in time, and leaves no process behind.
fn RegisterCommand.run(self, update: Update, mark: Mark) {
  options = exec.Start {
    output: :inherit,
    error: :inherit,
    // Nothing that the command starts may outlive it, and go on to overwrite a later update.
    group: :tree(0s),
    limits: mark.limits(),
    input_permit: exec.any_input(),
  }

  input = "{json.encode(update)}\n"
  ended = exec.run("{@program.setting()}", options, timeout: @timeout, input: input.bytes) catch e {
    // The process that had to be killed may have been the one doing the update.
    if e.result.status is :exited(_) { fail error.other("the command left a process running") }
    fail e
  }

  match ended.status {
    :exited(0) => {}
    :exited(code) => fail error.other("the command exited with {code}")
    else => fail error.other("the command was killed")
  }
}
