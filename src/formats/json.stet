// JSON, with comments and trailing commas allowed, as in .NET's appsettings.json.
import scan { Scanner }
import ./bracketed { read_value }
import ./dialects { skip_filler }
import ./references { Contents }
import ./spans { Span }

pub fn read_json(edit input: Scanner) -> Contents {
  var spans = List<Span>()
  skip_filler(edit input, :json)
  read_value(edit input, :json, "", edit spans)
  skip_filler(edit input, :json)
  if not input.is_at_end() { fail input.error("expected the end of the file") }
  Contents.with_placeholders(input.text, spans)
}
