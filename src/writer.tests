// What the generators of random firmware have in common.
import random { Rng }
import ./shorthand

pub type Writer { pub readonly text: Text = "", labels: Int = 0 }

pub fn Writer.new() -> Writer { Writer {} }

// Adds statements, which may have `|` between them.
pub fn Writer.say(edit self, statements: Str) { @text.add("{shorthand.expand(statements)}\n") }

// Returns a label that hasn't been used yet.
pub fn Writer.label(edit self) -> Text {
  @labels += 1
  "label{@labels}"
}

pub fn pick(edit rng: Rng, choices: [Text]) -> Text { choices[rng.below(choices.size)] }

pub fn pick_word(edit rng: Rng, words: Str) -> Text {
  pick(edit rng, words.words().map(word => "{word}"))
}
