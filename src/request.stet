// What the operator asked for.
import ./budget { Limits }
import ./patterns { Patterns }
import ./required { Document }

// `documents` are the `--require` paths, in the order given.
pub data Request {
  limits: Limits,
  documents: List<Document> = [],
  patterns: Patterns = Patterns {},
  should_unwrap: Bool = false,
}
