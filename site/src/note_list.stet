// The score in words, for searching, and for anyone who can't use the drawing.
import fields
import extra/data_table { DataTable, column }
import ./clock { Span, clock_time }
import ./composer
import ./pitch { Pitch, pitch_name }
import ./score { Note }

data Entry {
  number: Int,
  from: Int,
  until: Int,
  pitch: Pitch,
  sound: Text,
  cause: Text,
  story: Text,
  company: Text,
}

Entry is fields.Fields

pub view NoteList() {
  var is_open = false

  <section class="panel" aria-label="Every note">
    <div class="row">
      <h2>"Every note"</h2>
      <p class="tally muted">{tally(composer.notes)}</p>
      <button class="small end" aria-expanded={@is_open} on.click={@is_open = not @is_open}>
        if @is_open { "Hide the list" } else { "Show the list" }
      </button>
    </div>
    if @is_open { <Entries/> }
  </section>
}

fn tally(notes: [Note]) -> Text {
  chimes = notes.count(note => note.voice == :chime).with_noun("chime", "chimes")
  windows = notes.count(note => note.voice == :window).with_noun("held note", "held notes")
  "The score has {chimes}, each with the initial of whoever called the car, and {windows}, drawn as bands."
}

view Entries() {
  live columns = [
    column("from", "Time", searchable: false),
    column("pitch", "Pitch", searchable: false),
    column("sound", "Sound", filter: true),
    column("cause", "Caused by", filter: true),
    column("story", "What happened"),
    column("company", "Sharing the stop"),
  ]
  live entries =
    List.filled_by(composer.notes.size, number => entry(number, composer.notes[number]))
  live table = data_table.table(@entries, it => "{it.number}", @columns)

  <DataTable table={@table} label="Notes">
    view cell(row, field) {
      match field {
        "from" => "{when(Span { from: row.from, until: row.until })}"
        "pitch" => "{pitch_name(row.pitch)}"
        else => "{@table.cell_text(row, field)}"
      }
    }
  </DataTable>
}

fn when(span: Span) -> Text {
  if span.length() > 1 { span.times() } else { clock_time(span.from) }
}

fn entry(number: Int, note: Note) -> Entry {
  Entry {
    number,
    from: note.from,
    until: note.until,
    pitch: note.pitch,
    sound: note.voice.name,
    cause: composer.house.residents[note.cause].name,
    story: note.story,
    company: composer.house.names_of(note.company),
  }
}
