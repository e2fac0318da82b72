import ./book { Book }
import ./helpers/samples { add_editor, march, request }
import ./planner
import ./state { State }

// Every kind of space that Unicode lists, and the unseen characters that come with pasted text.
fn gaps() -> List<Char> {
  ranges = unicode.property_ranges("White_Space") else panic("Unicode defines it")
  var codes: List<Int> = [0xad, 0x200b, 0x200e, 0x2060, 0xfeff]
  for range in ranges.chunks(2) {
    for code in range[0]..=range[1] { codes.push(code) }
  }

  codes.map(code => Char.of(u32(code)) else panic("each is a character"))
}

// These are all different, though some look alike.
table Subject | text: Str {
  c           | "c"
  c_plus_plus | "c++"
  c_sharp     | "c#"
  dev_ops     | "devops"
  resume      | "resume"
  accented    | "résumé"
}

// Each of the `spaces` is a place in the name, and which of the `gaps` goes there.
data Spelling { is_upper: Bool, spaces: [(u8, u8)?; 3] }

fn Spelling.of(self, subject: Subject) -> Specialty {
  name: Text = if @is_upper { unicode.upper(subject.text) } else { subject.text }
  var chars = name.chars.list()
  for space in @spaces {
    (place, kind) = space else continue
    chars.insert(place % (chars.size + 1), gaps()[kind % gaps().size])
  }

  chars.map(char => "{char}").join("")
}

test "a book fits an editor just if they name the same specialty, however each is spelled" (
  known: Subject,
  editors: Spelling,
  managers: Spelling,
) {
  var db = State {}
  add_editor(edit db, "ada", [editors.of(known)], 6)
  for asked in Subject.all {
    wanted = Book { request: request("A", managers.of(asked), 5, 1, 1), manager_id: "max" }
    shortage = planner.plan_with(db, march(1), "a", wanted).shortage_of("a")
    expect shortage == if asked == known { 0 } else { 5 }
    expect distinct([editors.of(known), managers.of(asked)]).size
      == if asked == known { 1 } else { 2 }
  }
}
