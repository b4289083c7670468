# treemap

A Stet package for treemaps that stay recognizable while their weights change. SPEC.md describes it.
