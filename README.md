# fragile
A garbage-collected heap that keeps writes off memory that wears out. SPEC.md describes it.
