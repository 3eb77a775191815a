// The ticks and words around the rim: how they're drawn, and the room that the words take.
import markup
import vectors { Vec2, vec2 }
import ./canvas { Style, faint_ink, ink, on_page, path_data, text_at }
import ./marks { Outline }
import ./net { Curve }

// In degrees.
const tick_step = 10
const word_step = 30

// A word is a letter such as N, or a number such as 030°.
table Word | style: Style      | color: Str | half_length: F64 {
  letter   | :centered_heading | ink        | 0.0
  number   | :centered_note    | faint_ink  | 6.0
}

fn word_at(bearing: Int) -> Word {
  if bearing % 90 == 0 { :letter } else { :number }
}

fn toward(bearing: Int) -> Vec2<F64> {
  vec2(F64(bearing).to_radians().sin(), F64(bearing).to_radians().cos())
}

fn outline_at(bearing: Int) -> Outline {
  middle = on_page(toward(bearing).scale(1.075))
  Outline { middle, half_length: word_at(bearing).half_length, half_height: 7.0 }
}

fn bearings(step: Int) -> List<Int> { List.filled_by(360 / step, at => at * step) }

pub fn outlines() -> List<Outline> { bearings(word_step).map(bearing => outline_at(bearing)) }

pub fn draw() -> Html {
  ticks = bearings(tick_step).map(bearing => tick_at(bearing))
  words = bearings(word_step).map(bearing => draw_word(bearing))
  "<path d='{path_data(ticks)}' stroke='{ink}'/>\n{words}"
}

fn tick_at(bearing: Int) -> Curve {
  on_rim = toward(bearing)
  Curve { points: [on_rim, on_rim.scale(if bearing % word_step == 0 { 1.028 } else { 1.015 })] }
}

fn draw_word(bearing: Int) -> Html {
  word = word_at(bearing)
  text = match word {
    :letter => Text(["N", "E", "S", "W"][bearing / 90])
    :number => "{bearing.zero_pad(3)}°"
  }

  text_at(outline_at(bearing).middle + vec2(0.0, 5.0), word.style, text, word.color)
}
