// Something that the chef has to put right, in words meant for the chef.
pub data Mistake { message: Text }

pub fn Mistake.new(message: Str) -> Mistake { Mistake { message } }

pub fn Mistake.at(self, place: Str) -> Mistake { Mistake("{place}: {@message}") }
