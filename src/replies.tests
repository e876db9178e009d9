import ./view { Hand }
import ./wording

// Agata writes third, after Clara and Dima.
const agata = View {
  testator: :clara,
  seat: 2,
  hand: Hand { cards: [:swap(:agata, :dima), :halve(:boris, :agata), :reversal], keepsake: :ring },
  seen: :reversal,
  own_note: none,
  claims: [:will([:agata, :boris, :clara, :dima]), :reversal],
}

fn typed_card(line: Str) -> Note? { card(words(line), agata) }
fn typed_claim(line: Str) -> Note? { claimed(words(line), agata, :reversal) }
fn typed_challenge(line: Str) -> Challenge? { challenge(words(line), agata) }
fn typed_handover(line: Str) -> Handover? { handover(words(line), :agata) }

test typed_card {
  "1"                    => :swap(:agata, :dima)
  " 3. "                 => :reversal
  "Swap Dima with a"     => :swap(:agata, :dima)
  "halve c"              => none
  "0"                    => none
  "4"                    => none
  "-9223372036854775808" => none
  ""                     => none
}

test typed_claim {
  ""             => :reversal
  " \t"          => :reversal
  "TRUTH"        => :reversal
  "2"            => :halve(:boris, :agata)
  "halve cla"    => :halve(:clara, :agata)
  "halve a"      => none
  "swap b b"     => none
  "swap . b"     => none
  "will a b c d" => none
  "the gift"     => none
  ","            => none
  "'s"           => none
}

test typed_challenge {
  ""      => :nobody
  "no"    => :nobody
  "Clara" => :against(0)
  "b"     => :against(3)
  "dima"  => none
  "agata" => none
  "b c"   => none
  "and"   => none
  " , "   => none
}

test typed_handover {
  "a"           => :ready
  " AGATA. "    => :ready
  "Leave"       => :leaving
  ""            => none
  "."           => none
  "and"         => none
  "1"           => none
  "l"           => none
  "boris"       => none
  "agata boris" => none
  "agata leave" => none
}

test "every note can be typed as the game prints it" (seat: Seat, writer: Relative) {
  for note in notes.pack(seat, writer) {
    expect spelled_note(words(wording.instruction(note)), writer) == note
  }
}

test "a will has to name everyone once" {
  expect spelled_note(words(each("will a a b c", "will a b c", "will a b c d a")), :agata) is none
}
