# lineage
A Stet package that flattens a graph of ordered parents into one lookup order for each node, by C3 merging.
