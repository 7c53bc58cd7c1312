// The ways to show a name or the title. One in Arabic or Hebrew would turn round the numbers next
// to it, so it's always laid out by itself.

// Words with a name in them, which is blank if there's none.
pub data Phrase { before: Text, name: Text, after: Text }

pub fn Phrase.new(before: Str = "", name: Str = "", after: Str = "") -> Phrase {
  Phrase { before, name, after }
}

// This is for copying and for screen readers, where nothing may be added.
pub fn Phrase.plain(self) -> Text { "{@before}{@name}{@after}" }

pub fn Phrase.marked(self) -> Text { "{@before}{marked(@name)}{@after}" }

pub view Words(phrase: Phrase) {
  {phrase.before}
  if not phrase.name.is_empty() { <Name name={phrase.name}/> }
  {phrase.after}
}

pub view Name(name: Str) { <bdi>{contained(name)}</bdi> }

// For a tooltip, a toast or a question, which take only text. Unicode's unseen marks do what <bdi>
// does. Hebrew is its first right-to-left script, so a name that's all before that needs none.
pub fn marked(name: Str) -> Text {
  if name.chars.list().all(c => c < '\u{590}') {
    contained(name)
  } else {
    "\u{2068}{contained(name)}\u{2069}"
  }
}

// A pasted name may have such marks of its own, or a paragraph break, and either could let it out.
fn contained(name: Str) -> Text {
  var shown = ""
  for c in name.chars {
    match c {
      '\u{2066}'..='\u{2069}' => {}
      '\n' | '\r' | '\u{1c}'..='\u{1e}' | '\u{85}' | '\u{2029}' => shown.push(' ')
      else => shown.push_char(c)
    }
  }

  shown
}

expect marked("Café 2") == "Café 2" and marked("קפה 2") == "\u{2068}קפה 2\u{2069}"
expect marked("\u{2069}א\u{2029}ב\u{2067}") == "\u{2068}א ב\u{2069}"
