# Layer by Layer Sculpture

Paint a small model in horizontal slices, and have it built from the blocks in your toy box.
