// Lets a test write firmware on a few lines, with `|` wherever the source has a line break.
import ./assembler
import ./firmware { Firmware }

pub fn expand(text: Str) -> Text { text.replace("|", "\n") }

pub fn assemble(text: Str) -> Firmware { assembler.assemble(expand(text)) }
