// Herds for the other modules' tests.
import ./animals { Animal }

pub fn id(text: Str) -> Animal { Animal.read(text) else panic("a test has a bad id") }
