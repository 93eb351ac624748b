// The quantities that both teams must calculate for a part.
import ./names { Name }

pub data Entry {}

pub type Schedule = Map<Name, Entry> where it.size <= 200, "can have at most 200 entries"
