import stretches { Span }

pub fn span(start: Int, end: Int, label: Str = "a") -> Span { Span { start, end, label } }
