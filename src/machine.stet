// A machine, which is known by its name and its year.
import ./names { key_of, tidy }

pub type Year = Int where 1 <= it <= 9999

pub data Machine { name: Text, year: Year }

// What machines are sorted by.
pub fn Machine.order(self) -> (Year, Text) { (@year, key_of(@name)) }

pub spec fn Machine.is_called(self, name: Str) -> Bool { key_of(@name) == key_of(tidy(name)) }
