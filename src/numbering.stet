// The limit on new numbers. They're never given back, so without one a stray file such as
// 2026-roadmap.md would use them up.
import ./names { Number }
import ./workspace { Workspace }

// The claims about it spell it out, so that they'd catch a slip here. So does the help in
// main.stet.
const max_jump = 100

// `registered` is the highest number so far. `number` is wide, so that a caller can ask about the
// one after the largest Int.
pub fn is_too_far(number: i128, registered: Int) -> Bool { number - registered > max_jump }

// Why a record can't be given a number.
pub type NoNumber =
  | too_far(files: List<Text>)  // these have the number that causes the jump
  | none_left

pub NoNumber is Shown {
  fn text(self) -> Text {
    match self {
      :too_far(files) => if files.get(1) is some(other) {
        "{advice(files[0])}. Either way, first move {other} away, since it has the same number"
      } else {
        advice(files[0])
      }
      :none_left => "there are no higher numbers left"
    }
  }
}

pub fn advice(file: Str) -> Text {
  "{file} would make the numbers jump by more than {max_jump}. Move it away or, if it really is a record, run `decisions add --allow-gap`"
}

// `number` is that of a file that an earlier run left, or else it follows the highest in use.
pub fn refuse_jump(workspace: Workspace, number: Number) {
  if not is_too_far(number, workspace.journal.register.highest_number()) { return }
  causes = workspace.files.get(number) else workspace.files[number - 1]
  fail NoNumber.too_far(causes.map(file => copy file.name))
}

// The first unregistered number that would jump too far, if they were registered in order.
pub fn first_jump(workspace: Workspace) -> Number? {
  claim (result is none)
    == has_no_jump(workspace.journal.register.highest_number(), workspace.unregistered())

  numbers = workspace.unregistered()
  var highest = workspace.journal.register.highest_number()
  spec registered = highest
  for at, number in numbers {
    invariant highest == registered or numbers[..at].has(highest)
    invariant registered <= highest and every done in numbers[..at] { done <= highest }
    invariant has_no_jump(registered, numbers[..at])

    if is_too_far(number, highest) { return number }
    highest = max(highest, number)
  }

  none
}

spec fn has_no_jump(registered: Int, numbers: [Number]) -> Bool {
  every at, number in numbers {
    number <= registered + 100 or any earlier in 0..at { number <= numbers[earlier] + 100 }
  }
}
