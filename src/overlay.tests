import random
import ./analysis { analyze }
import ./samples { Reading, faults_of, pole, ring }

fn overlay_of(poles: [Pole]) -> Overlay { draw(analyze(faults_of(poles), 20.0, 5)) }

fn five_of_each(poles: [Pole]) -> List<Pole> { poles.flat_map(it => List.filled(5, it)) }

test "a plane bulges toward its dip, and its pole is on the other side" {
  overlay = overlay_of(five_of_each([pole(90, 60)]))
  expect overlay.lines.text().contains("d='M440 140L")
    and overlay.lines.text().contains("L571.8 500L")
  expect overlay.marks.text().contains(diamond(vec2(185.4, 500.0), family_color(0)).text())
}

test "two planes are joined by their acute angle" {
  overlay = overlay_of(five_of_each([pole(90, 65), pole(270, 65)]))
  expect overlay.lines.text().count("class='plane'") == 2
  expect overlay.lines.text().count("dasharray") == 1
    and overlay.marks.text().contains(">F1–F2 50°<")
}

test "a diffuse family has no plane and no angle" {
  var rng = random.new(1)
  overlay = overlay_of(ring(edit rng, 120) + List.filled(20, pole(0, 10)))
  expect overlay.lines.text().count("<path") == 1
  expect overlay.marks.text().contains(">F2<") and not overlay.marks.text().contains(">F1<")
}

test "every plane is drawn, but only four are joined" {
  overlay =
    overlay_of(five_of_each([pole(0, 0), pole(0, 60), pole(72, 60), pole(144, 60), pole(216, 60)]))
  expect overlay.lines.text().count("class='plane'") == 5
  expect overlay.lines.text().count("dasharray") == 6
}

test "there's a spot for a label wherever a pole is" (reading: Reading) {
  expect not spots_around(on_page(net.place(reading.pole()))).is_empty()
}

test "a vertical family's average pole is on the rim that has most of its dots" {
  direction = each(0, 30, 90, 135, 180, 210, 270, 315)
  overlay = overlay_of(five_of_each([pole(direction, 90)]) + [pole(direction + 180, 90)])
  spot = on_page(net.place(pole(direction, 90)))
  expect overlay.marks.text().contains(diamond(spot, family_color(0)).text())
}
