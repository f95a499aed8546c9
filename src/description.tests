test "a recording, and something made from two" {
  expect parse(`{"id": "call-1", "kind": "recording"}`)
    == Description { id: "call-1", kind: :recording }
  expect parse(`{"id": "reel_2.b", "kind": "excerpt", "from": ["call-1", "call-2"]}`)
    == Description { id: "reel_2.b", kind: :excerpt, from: ["call-1", "call-2"] }
}

test "a description that could be misread is refused" {
  text = each(
    "",
    `{"id": "text-1", "kind": "transcript", "from": ["call-1"`,
    `{"id": "text-1", "kind": "transcript"}`,
    `{"id": "text-1", "kind": "summary", "from": ["call-1"]}`,
    `{"id": "text-1", "kind": "transcript", "from": ["call-1"], "hold": true}`,
    `{"id": "text-1", "kind": "transcript", "from": ["call-1"], "from": ["call-2"]}`,
    `{"id": "call-2", "kind": "recording", "from": ["call-1"]}`,
    `{"id": "Ann Lee's call", "kind": "recording"}`,
    `{"id": "", "kind": "recording"}`,
  )
  expect parse(text) is none
}

expect is_id("x".repeat(128)) and not is_id("x".repeat(129))
