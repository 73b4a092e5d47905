.entry { margin-block: .5rem 0 }
.entry .hello { margin-block-end: .6rem }
