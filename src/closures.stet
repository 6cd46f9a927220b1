// The operator's log of dome closures.
import ./rows
import ./spans { Span }

pub data Closure { span: Span, reason: Text }

pub fn parse(text: Str) -> List<Closure> {
  rows.read(text, ["start", "end", "reason"])
    .map(row => Closure { span: row.span(), reason: row.text("reason") })
}
