// The plan and the log in example/, which README.md uses.
import server/scenarios
import ../canvas { Rect }
import ../film { Look }
import ../main { expect_to_show, frames_in, printed, run_on, with_tool }
import ../viewer { Image }

const example_floor: [u8] = embed "../../example/floor.txt"
const example_log: [u8] = embed "../../example/jam.log"

const example_jam: Text = "1. CROSS 2027-01-07T08:15:03.548Z to 2027-01-07T08:15:13.491Z, "
  + "peak 7, waited 40.186 s, blocked 4.531 s by cart-1 (line 26)"

test "the example's crossing is held, with seven carts waiting, at the height of its jam"
    with scenarios {
  with_tool(() => {
    window = "--from 2027-01-07T08:15:07Z --to 2027-01-07T08:15:07Z"
    expect run_on(example_floor, example_log, "-o film --scale 8 --fade 3 {window}")
      == printed(["1 frame of 512x336 pixels, 516.1 kB each"])
    crossing = Rect.at(29 * 8, 40 + 13 * 8, 6 * 8, 6 * 8)
    look = Look { glow: 182, queue: 7, is_held: true }
    expect_to_show(Image.of(frames_in("film")[0]), crossing, "CROSS", look)
  })
}

test "the example has one jam, behind the cart that stalled" with scenarios {
  with_tool(() => {
    expect run_on(example_floor, example_log, "--list-jams 5")
      == printed([example_jam, "listed 1 of 1"])
  })
}

test "the example's jam makes a film of 111 frames" with scenarios {
  with_tool(() => {
    expect run_on(example_floor, example_log, "--jam 1 --mark-jams --out jam --scale 8")
      == printed([example_jam, "111 frames of 512x336 pixels, 516.1 kB each"])
  })
}
