// The operator's log of dome closures.
import ./rows
import ./spans { Span }

pub data Closure { line: Int, span: Span, reason: Text }

pub fn parse(text: Str) -> List<Closure> {
  rows.read(text, ["start", "end", "reason"])
    .map(row => Closure { line: row.line, span: row.span(), reason: row.text("reason") })
}
