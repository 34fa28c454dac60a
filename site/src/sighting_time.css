.shortcuts { --gap: .35rem; margin-top: -.4rem }
