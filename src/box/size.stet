// How much memory a box has, as it's written on the command line or in a rig.
import settings
import ./memory { max_words, word_bytes }

pub data BoxSize { bytes: Size }

pub const usual_size = BoxSize { bytes: 1 << 30 }

pub fn parse(text: Str) -> BoxSize? {
  bytes = try settings.SizeBase.binary.parse_size(text)
  if bytes <= max_words * word_bytes { BoxSize { bytes } } else { none }
}

pub BoxSize is Shown {
  fn text(self) -> Text { "{@bytes}" }
}

pub BoxSize is FromText {
  misfit = "must be a size of at most 4G, such as 64K"

  fn read(text: Str) -> BoxSize? { parse(text) }
}
