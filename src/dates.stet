// How the server's refusals put a date into words. The page has its own, in site/src/words.stet.
import time { Date }

// Gives "March 1, 2027".
pub fn in_words(day: Date) -> Text { "{time.month_names[day.month - 1]} {day.day}, {day.year}" }
