import printf

// File names may hold anything, so no line reaches the terminal as it is.
pub fn say(line: Str) { Console.print(printf.replace_control_chars(line)) }

pub fn count_clips(count: Int) -> Text { count.with_noun("clip", "clips") }
