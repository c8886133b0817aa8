// Writes a plan's steps as a bash script of setcap commands, followed by a check of each.

import ./agreement { Grant }
import ./bash
import ./capabilities { names }
import ./escaping { is_one_column }
import ./phrases { cite, explain_holds }
import ./plan { Step }

spec fn counts_line(steps: [Step], skipped: Int) -> [u8] {
  set = steps.count(step => step.action is :set(_))
  empty = steps.count(step => step.action is :empty)
  held = steps.count(step => step.action is :held(_))
  "# {set} set, {empty} empty, {held} held, {skipped} skipped\n"
}

pub fn write(steps: [Step], skipped: Int) -> Text {
  claim result.bytes
    == "#!/bin/bash\nset -e\n".bytes
      + steps.flat_map(step => step_line(step).bytes)
      + steps.flat_map(step => check_line(step).bytes)
      + counts_line(steps, skipped)

  var text = "#!/bin/bash\nset -e\n"
  for done, step in steps {
    invariant text.bytes
      == "#!/bin/bash\nset -e\n".bytes + steps[..done].flat_map(earlier => step_line(earlier).bytes)

    text.add(step_line(step))
  }

  // Two paths may be one file, so a check has to wait until no command can replace what it saw.
  spec before_checks = text
  for done, step in steps {
    invariant text.bytes
      == before_checks.bytes + steps[..done].flat_map(earlier => check_line(earlier).bytes)

    text.add(check_line(step))
  }

  set = steps.count(step => step.action is :set(_))
  empty = steps.count(step => step.action is :empty)
  held = steps.count(step => step.action is :held(_))
  text.add("# {set} set, {empty} empty, {held} held, {skipped} skipped\n")
  text
}

fn step_line(step: Step) -> Text {
  spec word = bash.quote(step.path)
  spec cited = cite(step.numbers)
  claim match step.action {
    :set(grant) => if grant.root_owner is some(id) and id != 0 {
      result == "setcap -n {id} {names(grant.mask)}=ep {word} # {cited}\n"
    } else {
      result == "setcap {names(grant.mask)}=ep {word} # {cited}\n"
    }
    :empty => result == "# empty {word} ({cited})\n"
    :held(holds) => result == "# held {word} ({cited}): {explain_holds(holds)}\n"
  }

  // Nothing in a step can start another line, where bash would run it.
  claim result.bytes.last() == '\n' and is_one_column(result.bytes[..result.size - 1])

  path = bash.quote(step.path)
  source = cite(step.numbers)
  match step.action {
    :set(grant) => "setcap {grant_arguments(grant)} {path} # {source}\n"
    :empty => "# empty {path} ({source})\n"
    :held(holds) => "# held {path} ({source}): {explain_holds(holds)}\n"
  }
}

// Returns nothing unless the step is a command.
fn check_line(step: Step) -> Text {
  spec word = bash.quote(step.path)
  claim match step.action {
    :set(grant) => if grant.root_owner is some(id) and id != 0 {
      result == "setcap -v -n {id} {names(grant.mask)}=ep {word}\n"
    } else {
      result == "setcap -v {names(grant.mask)}=ep {word}\n"
    }
    :empty | :held(_) => result == ""
  }

  :set(grant) = step.action else return ""
  "setcap -v {grant_arguments(grant)} {bash.quote(step.path)}\n"
}

fn grant_arguments(grant: Grant) -> Text {
  // setcap refuses an owner of 0.
  owner = if grant.root_owner is some(id) and id > 0 { "-n {id} " } else { "" }
  "{owner}{names(grant.mask)}=ep"
}
