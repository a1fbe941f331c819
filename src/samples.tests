// Contents for the tests of other modules.
import ./contents { Content }

pub fn holding(text: Str) -> Content { :text(Frozen.of("{text}")) }
