// A completed entry's digits. They're private to this module, so code that puts a Pin in a log line
// or a message, or anything that holds one, doesn't compile.

pub type Pin { digits: Text }

pub fn Pin.new(take digits: Text) -> Pin { Pin { digits } }

// A claim in main.stet lets only the checker's line call this.
pub fn Pin.expose(self) -> Str { @digits }

pub spec fn Pin.bytes(self) -> [u8] { @digits.bytes }
