// A query file as it was written, before its names and types are checked.
import ./days { Day }
import ./fields { Field }
import ./source { Span }
import ./types { Arithmetic, Comparison, Function }

pub type Statement = definition(Definition) | query(Query)

pub data Definition { name: Text, name_span: Span, value: Expression }

pub data Query {
  title: Text,
  title_span: Span,
  condition: Expression?,
  columns: List<Column>,
  order: List<SortKey>,
}

pub data Column { heading: Text, value: Expression }
pub data SortKey { value: Expression, is_descending: Bool }

pub data Expression { form: Form, span: Span }

pub type Form =
  | count(Int)
  | duration(Int)
  | date(Day)
  | text(Text)
  | name(Name)
  | member(Expression, Name)  // record.name
  | call(Function, Expression)
  | arithmetic(Arithmetic, Expression, Expression)
  | comparison(Comparison, Expression, Expression)
  | fallback(Expression, Expression)  // value else other
  | is_missing(Expression)
  | negation(Expression)
  | both(Expression, Expression)
  | either(Expression, Expression)
  | filter(Expression, Expression)  // series where condition

pub data Name { meaning: Meaning, span: Span }
pub type Meaning = field(Field) | defined(Text)

pub fn Name.text(self) -> Str {
  match @meaning {
    :field(field) => field.name
    :defined(text) => text
  }
}
