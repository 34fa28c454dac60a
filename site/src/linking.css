.sources { display: grid; gap: .35rem }
.choice { padding-block: .5rem }
.choice > span { display: grid; font-weight: normal; overflow-wrap: anywhere }
.link-history { overflow-wrap: anywhere }
