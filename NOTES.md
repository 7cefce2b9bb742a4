# Notes

## Open questions about the spec

- **What if the host answers a comment that a viewer missed, and that viewer's pace is used up?**
  The spec says that the host's comments are always seen, that a reply needs its parent, and that
  the parent counts against the pace. We keep all three by making the reply wait: its parent gets
  the viewer's next line, and the reply follows at once. The host's other comments don't wait
  behind it. A viewer's own replies work the same way.
- **Who is "a person"?** The spec has no accounts, so a person is a name. Only one connection has a
  name at a time, and a host's name needs a token. Someone who joins under two names is two people,
  and a name that was given up can be taken by anyone.
- **"Rarely been shown" to whom?** We count what this viewer has been shown.

## Rules that must always hold

1. I see every comment of mine, and every comment that the host makes while I'm here.
2. I never get more other lines than the pace that I chose.
3. I never see a reply before the comment that it answers.
4. A cheer's count has each person once, however often they cheer.
5. Nobody can speak as the host, or as someone else who is here.
