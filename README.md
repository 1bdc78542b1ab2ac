# Smooth Body Panel Coder

Compresses a triangle mesh so that its reflections stay smooth. SPEC.md has the brief, and NOTES.md the rules.
