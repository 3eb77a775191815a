import ./analysis { analyze }
import ./picture { Element, Picture }
import ./plot { picture_of }
import ./samples { faults_of, pole, set }
import ./sets { NamedSet }

fn picture_with(sets: [NamedSet]) -> Picture {
  poles =
    List.filled(9, pole(200, 30)) + List.filled(3, pole(90, 20)) + List.filled(3, pole(90, 80))
  picture_of(analyze(faults_of(poles), 20.0, 5, sets))
}

// They're in order of name. The sample in the legend is a straight line.
fn outlines_in(drawn: Picture) -> List<Element> {
  drawn.elements.filter(it => it.has("stroke-linecap", "round") and it.get("d").contains("L"))
}

test "an outline runs once around its cone's edge, and never across the net" {
  var sets = List<NamedSet>()
  for dip in [0, 1, 30, 45, 46, 70, 71, 89, 90] {
    for cone in [1, 20, 45] {
      sets.push(set(sets.size.zero_pad(2), 50 * sets.size, dip, cone))
    }
  }

  drawn = picture_with(sets)
  outlines = outlines_in(drawn)
  expect outlines.size == sets.size
  for at, named in sets {
    var length = 0.0
    for piece in outlines[at].pieces() {
      for spot in piece {
        expect drawn.is_on_net(spot)
        expect drawn.pole_at(spot).angle_to(named.pole).is_near(F64(named.cone), 0.05)
      }

      for step in 1..piece.size {
        expect (piece[step] - piece[step - 1]).length() < 30.0
        length += drawn.pole_at(piece[step]).angle_to(drawn.pole_at(piece[step - 1]))
      }
    }

    expect length.is_near(360.0 * F64(named.cone).to_radians().sin(), 0.5)
  }
}

test "an outline has its family's color, even with no plane, or is gray for too small a set" {
  drawn = picture_with([set("empty", 300, 80, 5), set("diffuse", 90, 50, 35)])
  expect outlines_in(drawn).map(it => it.get("stroke")) == [drawn.color_of("F2"), "#777777"]
  expect drawn.elements.count(it => it.has("class", "plane")) == 1
}

test "a plane's label doesn't hide a narrow cone at the middle of that plane" {
  drawn = picture_with([set("narrow", 20, 60, 1)])
  edge = outlines_in(drawn)[0].pieces()[0]
  expect drawn.tags().all(tag => edge.all(spot => (spot - tag.spot).length() > tag.size.x / 2.0))
}
