// `--mark-jams`, which draws the bands and the key.
import server/scenarios { CommandResult }
import ../canvas { Rect }
import ../film { Settings }
import ../main { expect_to_show, frames_in, printed, run_on, with_tool }
import ../model { Soon, coarsened, visits_of }
import ../viewer { Image }
import ./bays { film_bays, left_bay, pack_jam, right_bay, run_bays, two_jams }
import ./shifts { Bursts, Few, FewPerSecond, log_with_carts, window_options }

const magenta = canvas.hex(0xff00ff)
const key_corner = Rect.at(400, 0, 80, 40)

// The numbers of the film's frames that have magenta in this area.
fn banded(area: Rect) -> List<Int> {
  frames = frames_in("film")
  span(0, frames.size - 1).filter(frame => Image.of(frames[frame]).has(magenta, area))
}

fn span(first: Int, last: Int) -> List<Int> { List.filled_by(last + 1 - first, at => first + at) }

test "a jam's film has its band until it clears, and the key in every frame" with scenarios {
  with_tool(() => {
    expect film_bays(two_jams, "--mark-jams --jam 1")
      == printed([pack_jam, "86 frames of 480x112 pixels, 161.3 kB each"])
    expect banded(left_bay) == [] and banded(right_bay) == span(0, 74)
    expect banded(key_corner) == span(0, 85)
  })
}

test "every jam is marked, even one that began before the window" with scenarios {
  jam = each("", "--jam 1")
  with_tool(() => {
    heading: List<Text> = if jam == "" { [] } else { [pack_jam] }
    expect film_bays(two_jams, "--mark-jams --from 4000 --to 8000 {jam}")
      == printed(heading + ["41 frames of 480x112 pixels, 161.3 kB each"])
    expect banded(left_bay) == span(0, 20) and banded(right_bay) == span(30, 40)
  })
}

test "the depth decides which queues are marked" with scenarios {
  with_tool(() => {
    expect film_bays(two_jams, "--mark-jams --depth 1 --to 2000")
      == printed(["21 frames of 480x112 pixels, 161.3 kB each"])
    expect banded(left_bay) == [0] + span(10, 20) and banded(right_bay) == []

    expect film_bays(two_jams, "--mark-jams --depth 4 --replace")
      == printed(["161 frames of 480x112 pixels, 161.3 kB each"])
    expect banded(left_bay) == [] and banded(right_bay) == []
    expect banded(key_corner) == span(0, 160)
  })
}

test "an open jam in a one-cell zone is marked to the film's end" with scenarios {
  with_tool(() => {
    plan = "floor 2 1\nzone A 0 0 1 1\nzone B 1 0 1 1\n"
    log = "0 reserve A c1\n0 reserve A c2\n0 reserve A c3\n0 reserve B c4\n0 reserve B c5\n500 release A c1\n"
    expect run_on(plan, log, "--mark-jams --out film --scale 8") == CommandResult {
      ..printed(["11 frames of 480x88 pixels, 126.7 kB each"]),
      exit_code: 1,
      stderr: "log: line 6: release of a zone that nobody holds (not drawn): 500 release A c1\n",
    }

    expect banded(Rect.at(232, 40, 8, 8)) == span(0, 10) and banded(Rect.at(240, 40, 8, 8)) == []
  })
}

test "a band never gives away that a queue is going to reach the depth" with scenarios {
  with_tool(() => {
    expect film_bays(two_jams, "--mark-jams --jam 2").exit_code == 0
    expect banded(left_bay) == span(20, 50)  // The third cart comes 2 s into the jam.

    start = two_jams.lines()[..4].join("\n")
    expect run_bays(start, "-o cut --scale 8 --mark-jams --from 1000 --to 2999").exit_code == 0
    expect frames_in("cut") == frames_in("film")[..20]
  })
}

// The frame with these areas blacked out.
fn without(areas: [Rect], frame: [u8]) -> List<u8> {
  var image = Image.of(frame)
  for area in areas {
    for y in area.top..area.bottom {
      for at in (y * image.width + area.left) * 3..(y * image.width + area.right) * 3 {
        image.pixels[at] = 0
      }
    }
  }

  image.pixels
}

test "the saved bands match the model, and marking changes nothing else" (
  bursts: Bursts,
  depth: Few,
  fps: FewPerSecond,
  from: Soon,
) with scenarios {
  visits = coarsened(visits_of(bursts), each(1, 50))
  scenes = model.film(visits, Settings {
    rate: fps * 1000,
    fade: 2,
    max_frames: 10_000,
    from,
    to: 500,
    mark_depth: depth,
  })

  options = "--scale 8 --fps {fps} --fade 2 --depth {depth}{window_options(from, 500)}"
  with_tool(() => {
    log = log_with_carts(visits)
    expect run_bays(log, "{options} -o marked --mark-jams") == run_bays(log, "{options} -o plain")
    (marked, plain) = (frames_in("marked"), frames_in("plain"))
    expect marked.size == scenes.size and plain.size == scenes.size

    for frame, scene in scenes {
      (after, before) = (Image.of(marked[frame]), Image.of(plain[frame]))
      changing = [left_bay, right_bay, key_corner]
      expect without(changing, marked[frame]) == without(changing, plain[frame])
      expect not changing.any(area => before.has(magenta, area))
      for at, bay in [left_bay, right_bay] {
        expect after.has(magenta, bay) == scene.zones[at].is_marked
        expect_to_show(after, bay, ["A", "PACK"][at], scene.zones[at])
        for y in bay.top..bay.bottom {
          for x in bay.left..bay.right {
            expect after.color_at(x, y) == before.color_at(x, y) or after.color_at(x, y) == magenta
          }
        }
      }
    }
  })
}
