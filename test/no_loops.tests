// Reads the package's source, to check that a call on a heap can't reach a loop. No claim can say
// that without the cost module, which isn't part of this toolchain. The calls' `never panics`
// claims rule out recursion of unlimited depth, and their claims about copies limit the two calls
// of std that take longer for more bytes. It can't see an operator that loops, such as `==` on two
// lists.

const sources = embed "../src/"

// The calls of std that take constant time, and conversions.
const constant_calls: [Str] = [
  "ceil_div", "checked_add", "first_items", "get", "load_le32", "load_le64", "min", "max", "panic",
  "prefetch", "store_le32", "store_le64", "u16", "u32", "u64", "u8", "wrap", "some", "Int", "Size",
  "Id", "Serial", "Place",
]

// Each may only be called from this one function.
const copying_calls: [(Str, Str)] = [
  ("copy_items", "Memory.copy_part"),
  ("copy_from", "Memory.store"),
]

// A list's searches whose names are also those of a function here, or of one in `constant_calls`.
// After a dot they're taken to be the list's, unless they're called on the heap's `state`.
const searches: [Str] = ["find", "has", "max", "min"]

const proof_words: [Str] = ["claim", "invariant", "proof", "prove", "proved", "spec"]

// A function's name, such as "Pool.at", and the lines of it that are compiled.
type Function { name: Text, code: Text }

// This relies on the formatter's layout: all that's part of a line is indented under it.
fn functions_in(source: Str) -> List<Function> {
  var functions = List<Function>(), is_inside = false, proof_indent: Int? = none
  for line in source.lines() {
    text = line.cut_text("//").0.trim()
    if text.is_empty() { continue }
    indent = line.size - line.trim_start().size
    if proof_indent is some(outer)
        and (indent > outer or (indent == outer and text.starts_with("}"))) {
      continue
    }

    proof_indent = none

    header = text.trim_prefix("pub ").trim_prefix("inline ").strip_prefix("fn ")
    if indent == 0 and header is some(rest) {
      (name, after) = rest.cut('(')
      functions.push(Function { name: name.cut('<').0, code: after else "" })
      is_inside = true
    } else if indent == 0 and not text.starts_with(")") {
      is_inside = false
    } else if proof_words.has(text.cut(' ').0) or text.contains("= proof_only(") {
      proof_indent = indent
    } else if is_inside {
      functions[functions.size - 1].code.add(" {text.cut_text("proof_only(").0}")
    }
  }

  functions
}

// Returns the loops in this code, and the names that it calls. A constructor keeps its type's name.
fn loops_and_calls(code: Str) -> List<Text> {
  var found = List<Text>(), word = "", previous = "", is_after_dot = false
  for byte in "{code} ".bytes {
    if byte.is_letter() or byte.is_digit() or byte == '_' {
      word.push(byte)
      continue
    }

    if is_after_dot and searches.has(word) and previous != "state" {
      found.push("a list's {word}")
    } else if word is "for" | "while" | "loop" or (byte == '(' and not word.is_empty()) {
      found.push(if word == "new" { "{previous}.new" } else { word })
    }

    if word.size > 1 { previous = word }
    word = ""
    is_after_dot = byte == '.'
  }

  found
}

// Returns all that the heap's calls can reach and that isn't known to take constant time. Methods
// are found by their names alone, so this may follow more of them than a call really would.
fn unbounded_work(functions: [Function]) -> List<Text> {
  var reached = functions
    .map(function => function.name)
    .filter(
      name => name != "Heap.new" and (name.starts_with("Heap.") or name.starts_with("Handle."))
    )
  var problems = List<Text>(), at = 0
  while at < reached.size {
    caller = reached[at]
    at += 1
    for name in functions
        .filter(each => each.name == caller)
        .flat_map(each => loops_and_calls(each.code)) {
      callees = functions
        .map(each => each.name)
        .filter(callee => callee == name or callee == "{name}.new" or callee.ends_with(".{name}"))
      for callee in callees { reached.push_unique(callee) }
      is_known = constant_calls.has(name)
        or copying_calls.any(((call, home)) => call == name and home == caller)
      if callees.is_empty() and not is_known { problems.push("{name} in {caller}") }
    }
  }

  problems
}

fn package_source() -> Text {
  sources
    .filter(((name, _)) => name.ends_with(".stet"))
    .map(((_, bytes)) => bytes.utf8_lossy())
    .join("\n")
}

test "no call on a heap can reach a loop" {
  expect unbounded_work(functions_in(package_source())) == []
}

test "a loop is found however deep it is, and so is a search or a copy" {
  (line, problem) = each(
    ("for _ in 0..9 \{}", "for in Links.unlink"),
    ("_ = @by_id.count(_ => true)", "count in Links.unlink"),
    ("_ = @by_id.has(@by_id[0])", "a list's has in Links.unlink"),
    ("_ = @by_id[1..].find(@by_id[0])", "a list's find in Links.unlink"),
    ("_ = sizes.max()", "a list's max in Links.unlink"),
    ("@by_id.copy_items(0, 1, 9)", "copy_items in Links.unlink"),
    ("_ = Pool<T>.new(9, 1, 0)", "for in Pool.new"),
  )

  changed = package_source().replace("  chain.size -= 1\n", "  chain.size -= 1\n  {line}\n")
  expect unbounded_work(functions_in(changed)).has(problem)
}
