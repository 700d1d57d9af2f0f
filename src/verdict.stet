// Decides whether what a member wrote contradicts the directory.
import ./directory { Repeater }
import ./offset { Offset }
import ./tone { Tone }

pub type Statement = tone(Tone) | offset(Offset) | unreadable_tone

pub type Verdict =
  | contradicts
  | agrees
  | unreadable
  | empty_field   // the directory has nothing to compare it with
  | no_repeater   // it isn't about a repeater in the directory
  | not_that_day  // none of its repeater's rows counts for its day
  | out_of_date   // it has no day, and only rows that have a last day confirm it

fn compare_field<T: Equal>(stated: T?, stored: T?) -> Verdict {
  if stated is none or stored is none { return :empty_field }
  if stated == stored { :agrees } else { :contradicts }
}

pub fn compare(statement: Statement, repeater: Repeater) -> Verdict {
  match statement {
    :unreadable_tone => :unreadable
    :tone(stated) => match repeater.access {
      :unstated => :empty_field
      :open => :contradicts
      :needs(stored) => if stated == stored { :agrees } else { :contradicts }
    }
    :offset(stated) => {
      direction = compare_field(stated.direction, repeater.offset.direction)
      size = compare_field(stated.size, repeater.offset.size)
      if direction == :empty_field or size == :contradicts { size } else { direction }
    }
  }
}

pub spec fn conflicts(statement: Statement, repeater: Repeater) -> Bool {
  match statement {
    :unreadable_tone => false
    :tone(stated) =>
      repeater.access is :open or (repeater.access is :needs(stored) and stored != stated)
    :offset(stated) => (stated.direction is some(a)
        and repeater.offset.direction is some(b)
        and a != b)
      or (stated.size is some(c) and repeater.offset.size is some(d) and c != d)
  }
}

// Whether the directory has some of what's stated, and nothing against it.
pub spec fn confirms(statement: Statement, repeater: Repeater) -> Bool {
  match statement {
    :unreadable_tone => false
    :tone(stated) => repeater.access == :needs(stated)
    :offset(stated) => not conflicts(statement, repeater)
      and ((stated.direction is not none and stated.direction == repeater.offset.direction)
        or (stated.size is not none and stated.size == repeater.offset.size))
  }
}

// `repeaters` are all those that the mention could mean. A statement is only wrong if it's wrong
// for each of them.
pub fn judge(statement: Statement, repeaters: [Repeater]) -> Verdict {
  claim (result == :contradicts)
    == (not repeaters.is_empty() and every repeater in repeaters { conflicts(statement, repeater) })
  claim (result == :unreadable) == (statement is :unreadable_tone)
  claim (result == :agrees) == any repeater in repeaters { confirms(statement, repeater) }
  claim (result == :no_repeater) == (repeaters.is_empty() and statement is not :unreadable_tone)

  // Nobody is corrected for repeating the directory, or where it's silent.
  claim if result == :contradicts and statement is :tone(stated) {
    every repeater in repeaters {
      repeater.access != :needs(stated) and repeater.access != :unstated
    }
  }

  claim if result == :contradicts and statement is :offset(stated) {
    every repeater in repeaters { repeater.offset != stated and repeater.offset != Offset {} }
  }

  if statement is :unreadable_tone { return :unreadable }
  if repeaters.is_empty() { return :no_repeater }
  if repeaters.all(repeater => compare(statement, repeater) == :contradicts) { return :contradicts }
  if repeaters.any(repeater => compare(statement, repeater) == :agrees) { return :agrees }
  :empty_field
}
