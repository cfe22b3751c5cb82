import ./samples { girder, rising, sketch }
import ./solve { solve }

fn stands_steady(truss: Truss) -> Bool {
  :stands(solution) = solve(truss) else panic("the truss should stand")
  is_steady(truss, solution.response.forces)
}

test "a tiny, weak arch is judged by itself, beside a member that carries ten million times as much" {
  // The arch is steady while 10 * force * cos² is below EA * sin², which is up to 7.9984e-7 kN.
  (load, holds) = each(("7.99e-7", true), ("8.01e-7", false))
  truss = sketch("""
    section hair steel custom 0.0025 1; section huge steel custom 1e9 1
    joint A 0 0; joint B 0.002 0; joint C 0.001 0.00002; support A pin; support B pin
    bar AC A C hair; bar CB C B hair; load C 0 -{load}
    joint D 100 0; support D roller; bar BD B D huge; load D 200 0
    """)
  expect stands_steady(truss) == holds
}

test "a joint that's barely held is steady until something pushes on it" {
  // Across the line, B is 4e-16 times as stiff as along it, which a full matrix would round away.
  (load, holds) = each((0.0, true), (1e-12, true), (-1e-12, true), (-1e-10, false))
  truss = sketch("""
    joint A 0 0; joint B {0.6 - 0.8 * 2e-8} {0.8 + 0.6 * 2e-8}; joint C 1.2 1.6
    support A pin; support C pin; bar a A B s; bar b B C s
    """)
  expect is_steady(truss, [load, load]) == holds
}

test "a very slender girder is steady up to a tenth of Euler's load" {
  // EI is 50,000 kN m², so over 5,000 m that load is 0.019739 kN.
  (load, holds) = each((0.0, true), (0.00197, true), (0.00198, false))
  var truss = girder(5000, i => rising("bar", i))
  for edit joint in truss.joints {
    joint.load.y = 0.0
    if joint.name == "b5000" { joint.load.x = -load }
  }

  expect stands_steady(truss) == holds
}

expect stands_steady(sketch("joint A 0 0; joint B 1 0; support A pin; support B pin; bar a A B s"))
