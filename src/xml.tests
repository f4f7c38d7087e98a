// Writes an element as name[attribute=value](children).
fn outline(document: [u8]) -> Text {
  var text = ""
  each_event(
    document,
    (_, _) => false,
    event => match event {
      :start(name, attributes) => {
        text.add(name + attributes.map((key, value) => "[{key}={value}]").join("") + "(")
      }
      :end => text.add(")")
    },
  )

  text
}

fn is_refused(document: Str) -> Bool {
  _ = outline(document) catch _ { return true }
  false
}

const sample = """
  \u{feff}<?xml version="1.0" encoding='UTF-8'?>
  <!-- <no/> --><?xml-stylesheet href="a"?>
  <!DOCTYPE a SYSTEM "a>.dtd" [ <!-- it's > --> <!ENTITY b '>"'> ]>
  <a x = "1>'" n:y='"'>text > ]] &amp; <![CDATA[<no/> & ]]]><é-1.b/><?no <no/>?><c ></c
  ></a>
  """

test "elements and attributes are read, and all else is skipped" {
  expect outline(sample + each("", "\n<!-- end --> <?end?>\r\n")) == `a[x=1>'][n:y="](é-1.b()c())`
}

test "a document that's cut short anywhere is refused" {
  for size in 0..sample.size { expect is_refused(sample.first_bytes(size)) }
  expect outline("<a>\n<b/>") fails scan.ParseError { message: "it's cut short", line: 2, .. }
}

test "references are replaced just once" {
  expect outline(
    `<a x="&lt;&gt;&quot;&apos;&amp;lt;&#233;&#xE9;&#x1f600;&#00000000000000000000065;"/>`
  ) == `a[x=<>"'&lt;éé😀A]()`
}

test "a raw tab or line ending in a value is one space, but a reference to one isn't" {
  expect outline("<a x='1\t2\n3\r4\r\n5&#13;&#10;'/>") == "a[x=1 2 3 4 5\r\n]()"
}

test "control characters are accepted, raw or as references" {
  code = each(0, 1, 8, 11, 27, 31, 127)
  raw = "{Char(u8(code))}"
  c = each(raw, "&#{code};", "&#x{code.hex(1)};")
  expect outline("<a x='{c}'>{c}<!--{c}--><![CDATA[{c}]]></a>") == "a[x={raw}]()"
}

test "]]> is ordinary text outside a CDATA section" {
  expect outline("<a>]]><b/>]]]><![CDATA[<no/>]]>]]><c x=']]>'/></a>") == "a(b()c[x=]]>]())"
}

test "a bad byte in a comment is accepted even in a DOCTYPE, but doesn't let U+FFFF in" {
  expect outline(concat(["<!DOCTYPE a [<!--", [0xe9], "-->]><a/>"])) == "a()"
  expect outline(concat(["<a>", [0xe9, 0xe9], "\n\u{ffff}\n</a>"])) fails scan.ParseError {
    line: 2,
    ..,
  }
}

test "any value is read back from its references" (value: Text) {
  if value.contains("\u{fffe}") or value.contains("\u{ffff}") { return }  // XML can't hold these.
  escaped = value.char_list().map(c => "&#{Int(c)};").join("")
  expect outline("<a x='{escaped}'/>") == "a[x={value}]()"
}

test "what isn't well-formed is refused" {
  expect is_refused(
    each(
      "<a></b>",
      "<a><b></a></b>",
      "<a></ab>",
      "</a>",
      "<a/></a>",
      "<a/><a/>",
      "<a/>b",
      "b<a/>",
      "< a/>",
      "<1/>",
      "<a×/>",
      "<a/ >",
      "<a></a x='1'>",
      "<a\u{1b}/>",
      "<a/>\u{0}",
      "<a x/>",
      "<a x=1/>",
      "<a x='1'y='2'/>",
      "<a x='1' x='1'/>",
      "<a x='<'/>",
      "<a x='1\"/>",
      "<a>1 < 2</a>",
      "<a/>]]>",
      "<a><![CDATA[]></a>",
      "<a>\u{ffff}</a>",
      "<![CDATA[]]><a/>",
      "<a><!-- -- --></a>",
      "<a><!---></a>",
      "<a><!DOCTYPE a></a>",
      "<a><?b=?></a>",
      " <?xml version='1.0'?><a/>",
      "<?XML version='1.0'?><a/>",
      "<?xml?><a/>",
      "<!DOCTYPE a><!DOCTYPE a><a/>",
      "<!DOCTYPE a [<!ENTITY b 'c'>]><a>&b;</a>",
    )
  )
}

test "a bad reference is refused, in text or in a value" {
  bad = each(
    "&",
    "& ",
    "&;",
    "&amp",
    "&nbsp;",
    "&LT;",
    "&#;",
    "&#x;",
    "&#X41;",
    "&#4a;",
    "&#-1;",
    "&#xd800;",
    "&#xfffe;",
    "&#x110000;",
    "&#4294967361;",
    "&#99999999999999999999999;",
  )

  expect is_refused("<a>{bad}</a>") and is_refused("<a x='{bad}'/>")
}

test "a damaged document never panics, and one that's accepted ends all that it starts" (
  damage: List<(u16, u8)>,
) {
  var bytes = copy sample.bytes
  for (at, choice) in damage.first_items(3) {
    bytes[Int(at) * 31 % bytes.size] = "<>/&;'\"!?-[] a=#"[choice % 16]
  }

  text = outline(bytes) catch _ { return }
  expect text.count("(") == text.count(")") > 0
}

test "elements can nest to any depth" {
  expect outline("<a>".repeat(100_000) + "</a>".repeat(100_000)).size == 300_000
}
