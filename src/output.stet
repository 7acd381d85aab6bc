// What the reports of all the commands share.
import printf
import ./places { Place }
import ./safety { Tally }

// File names may hold anything, so no line reaches the terminal as it is.
pub fn say(line: Str) { Console.print(printf.replace_control_chars(line)) }

pub fn count_clips(count: Int) -> Text { count.with_noun("clip", "clips") }

// Names the drives that hold a tally's copies, with their keepers. It's none if there are no
// copies.
pub fn name_drives(all: [Place], tally: Tally) -> Text? {
  if tally.copies.is_empty() { return none }
  names = tally.copies.map(counted => {
    holder = all.first_where(place => place.location.drive == counted.drive)
      else panic("every copy was found in one of the places")
    "{holder.label.drive} ({holder.label.keeper})"
  })

  names.join(", ")
}
