// The limit on how much one person may post.
