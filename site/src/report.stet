// What someone is told once their kept presses have arrived.
import ../../share/press { Button, Fate, Press }

pub data Outcome { press: Press, fate: Fate }

// Says how many were logged, and then gives a sentence to each reason that others weren't.
pub fn of(outcomes: [Outcome]) -> Text {
  var fates: List<Fate> = [:logged]
  for outcome in outcomes {
    if not fates.has(outcome.fate) { fates.push(outcome.fate) }
  }

  fates.filter_map(fate => sentence(fate, outcomes.filter(it => it.fate == fate))).join(" ")
}

fn sentence(fate: Fate, outcomes: [Outcome]) -> Text? {
  if outcomes.is_empty() { return none }
  why = reason(fate)
  subject = [Button.frame, Button.pause]
    .filter_map(button => counted(button, outcomes, says_which: why is not none))
    .join(" and ")
  verb = if outcomes.size == 1 { "was" } else { "were" }
  match why {
    some(because) => "{subject} {verb}n't logged, because {because}."
    none => "{subject} {verb} logged."
  }
}

fn reason(fate: Fate) -> Text? {
  match fate {
    :logged => none
    :off_set => "the shot is no longer on set"
    :rewound => "the director rewound the shot"
    :too_old => "over 24 hours had passed"
    :taken(name) => "{name} got there first"
    :already_mine => "you'd already logged the same number"
    :out_of_turn => "an earlier frame is missing"
    :overtaken => "the log has a later frame"
    :clock_set_back => "the server's clock has been set back"
  }
}

// Such as "2 taps (frames 6 and 7)" or "1 break (before frame 8)".
fn counted(button: Button, outcomes: [Outcome], says_which: Bool) -> Text? {
  numbers = outcomes.filter(it => it.press.button == button).map(it => it.press.number)
  if numbers.is_empty() { return none }
  (noun, place) = if button is :frame { ("tap", "") } else { ("break", "before ") }
  count = numbers.size.with_noun(noun, "{noun}s")
  if says_which { "{count} ({place}{frames(numbers)})" } else { count }
}

// Such as "frames 2, 3 and 6 to 9".
fn frames(numbers: [Int]) -> Text {
  var runs = List<(Int, Int)>()
  for number in numbers.sorted() {
    if runs.last() is some((first, last)) and i128(number) - last <= 1 {
      runs[runs.size - 1] = (first, number)
    } else {
      runs.push((number, number))
    }
  }

  var parts = List<Text>()
  for (first, last) in runs {
    if i128(last) - first >= 2 {
      parts.push("{first} to {last}")
    } else {
      parts.push("{first}")
      if last != first { parts.push("{last}") }
    }
  }

  noun = if numbers.min() == numbers.max() { "frame" } else { "frames" }
  final = parts.pop() else ""
  if parts.is_empty() { "{noun} {final}" } else { "{noun} {parts.join(", ")} and {final}" }
}
