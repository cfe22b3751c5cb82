import ./samples { girder, rising, sketch }
import ./solve { solve }

fn stands_steady(truss: Truss) -> Bool {
  :stands(solution) = solve(truss) else panic("the truss should stand")
  is_steady(truss, solution.response.forces)
}

test "a tiny, weak arch is judged by itself, beside a member that carries ten million times as much" {
  // The arch is steady while 10 * force * cos² is below EA * sin², which is up to 7.9984e-7 kN.
  (load, holds) = each(("7.99e-7", true), ("8.01e-7", false))
  truss = sketch("""
    section hair steel custom 0.0025 1; section huge steel custom 1e9 1
    joint A 0 0; joint B 0.002 0; joint C 0.001 0.00002; support A pin; support B pin
    bar AC A C hair; bar CB C B hair; load C 0 -{load}
    joint D 100 0; support D roller; bar BD B D huge; load D 200 0
    """)
  expect stands_steady(truss) == holds
}

test "a joint that's barely held is steady until something pushes on it" {
  // Across the line, B is 4e-16 times as stiff as along it, which a full matrix would round away.
  (load, holds) = each((0.0, true), (1e-12, true), (-1e-12, true), (-1e-10, false))
  truss = sketch("""
    joint A 0 0; joint B {0.6 - 0.8 * 2e-8} {0.8 + 0.6 * 2e-8}; joint C 1.2 1.6
    support A pin; support C pin; bar a A B s; bar b B C s
    """)
  expect is_steady(truss, [load, load]) == holds
}

test "a joint that's barely held is judged by that, however stout the ties that it would slacken" {
  // Both ties are on the same side of the line, and the bars are as in the test above.
  (load, holds) = each((0.0, true), (-1e-12, true), (-1e-10, false))
  truss = sketch("""
    joint A 0 0; joint B {0.6 - 0.8 * 2e-8} {0.8 + 0.6 * 2e-8}; joint C 1.2 1.6
    joint D 1.4 0.2; joint E 2.2 -0.4; support D pin; support E pin
    support A pin; support C pin; bar a A B s; bar b B C s; tie d B D s; tie e B E s
    """)
  expect is_steady(truss, [load, load, 0.0, 0.0]) == holds
}

// A post that's 3 m high, with stout guys on its left, and a wire on its right that gives 10 kN/m.
fn guyed_post(guys: Int) -> Truss {
  var text = """
    section wire steel custom 0.05 1; joint A 0 0; joint T 0 3; joint L -1 3; joint R 1 3
    support A pin; support L pin; support R pin; bar post A T s; tie wire T R wire

    """
  for guy in 0..guys { text += "tie guy{guy} L T s;" }
  sketch(text)
}

test "a post with up to ten idle ties is only as steady as its weaker side" {
  (guys, (load, holds)) = (each(1..=9), each((2.9999, true), (3.0001, false)))
  expect is_steady(guyed_post(guys), [-load, 0.0] + List.filled(guys, 0.0)) == holds
}

test "with more than ten idle ties, each counts at half" {
  // That comes to 500,005 kN/m.
  (load, holds) = each((150_001.0, true), (150_002.0, false))
  expect is_steady(guyed_post(10), [-load] + List.filled(11, 0.0)) == holds
}

test "a tie that pulls, however little, counts both ways" {
  expect is_steady(guyed_post(1), [-1000.0, 0.0, 1e-6])
}

test "a very slender girder is steady up to a tenth of Euler's load" {
  // EI is 50,000 kN m², so over 5,000 m that load is 0.019739 kN.
  (load, holds) = each((0.0, true), (0.00197, true), (0.00198, false))
  var truss = girder(5000, i => rising("bar", i))
  for edit joint in truss.joints {
    joint.load.y = 0.0
    if joint.name == "b5000" { joint.load.x = -load }
  }

  expect stands_steady(truss) == holds
}

expect stands_steady(sketch("joint A 0 0; joint B 1 0; support A pin; support B pin; bar a A B s"))
