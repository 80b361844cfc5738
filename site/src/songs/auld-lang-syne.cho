{title: Auld Lang Syne}
{artist: Robert Burns}
{key: F}

Verse 1:
Should [F]auld ac[Dm]quaintance [Gm]be for[C7]got,
And [F]never [F7]brought to [Bb]mind?
Should [F]auld ac[Dm]quaintance [Gm]be for[A7]got,
And [Dm]auld [Gm]lang [C7] [F]syne?

Chorus:
For [F]auld [Dm]lang [Gm]syne, my [C7]dear,
For [F]auld [F7]lang [Bb]syne,
We'll [F]take a [Dm]cup of [Gm]kindness [A7]yet,
For [Dm]auld [Gm]lang [C7] [F]syne.

Verse 2:
And [F]there's a [Dm]hand, my [Gm]trusty [C7]friend,
And [F]give me a [F7]hand of [Bb]thine,
We'll [F]take a [Dm]right good-[Gm]will [A7]draught,
For [Dm]auld [Gm]lang [C7] [F]syne.

Chorus:
