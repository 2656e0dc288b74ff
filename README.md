# scopemachine

A Stet package that emulates an invented processor for nested procedures. SPEC.md describes it.
