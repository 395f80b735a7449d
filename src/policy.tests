const classpath = Pair { license: "GPL-2.0-only", exception: "Classpath-exception-2.0" }

test "a pair doesn't allow its bare license, or another exception, or another license" {
  policy = Policy([], [classpath], [])
  expect policy.allows(Term { license: "GPL-2.0-only", exception: "Classpath-exception-2.0" })
  expect not policy.allows(Term { license: "GPL-2.0-only" })
  expect not policy.allows(Term { license: "GPL-2.0-only", exception: "LLVM-exception" })
  expect not policy.allows(Term { license: "GPL-3.0-only", exception: "Classpath-exception-2.0" })
}

test "a bare license doesn't allow itself with an exception, or with a plus" {
  policy = Policy(["GPL-2.0", "LLVM-exception"], [], [])
  expect policy.allows(Term { license: "GPL-2.0" })
  expect not policy.allows(Term { license: "GPL-2.0", exception: "LLVM-exception" })
  expect not policy.allows(Term { license: "GPL-2.0+" })
}

test "case is ignored" {
  policy = Policy(["MIT"], [classpath], [])
  expect policy.allows(Term { license: "Mit" })
  expect policy.allows(Term { license: "gpl-2.0-ONLY", exception: "classpath-EXCEPTION-2.0" })
}

test "an avoided license is avoided with any exception, and is neither allowed nor forbidden by it" {
  policy = Policy(["MIT"], [classpath], ["mit", "GPL-2.0-ONLY", "X"])
  with_classpath = Term { license: "GPL-2.0-only", exception: "Classpath-exception-2.0" }
  expect policy.avoids(Term { license: "MIT" }) and policy.allows(Term { license: "MIT" })
  expect policy.avoids(with_classpath) and policy.allows(with_classpath)
  expect not policy.allows(Term { license: "GPL-2.0-only" })
  expect not policy.avoids(Term { license: "MIT+" })
  expect not policy.avoids(Term { license: "ISC", exception: "X" })
}
