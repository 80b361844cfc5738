{title: Wayfaring Stranger}
{artist: Traditional}
{key: Am}

Verse 1:
I am a [Am]poor wayfaring stranger,
While traveling [Dm]through this world of [Am]woe.
Yet there's no [Am]sickness, [Am7/G]toil nor [Fmaj7]danger
In that bright [Dm]land [E7]to which I [Am]go.

Chorus:
I'm going [F]there [G]to see my [C]father,
I'm going [F]there no more to [E7]roam.
I'm only [Am]going over Jordan,
I'm only [Dm]go[E7]ing over [Am]home.

Verse 2:
I know dark [Am]clouds will gather round me,
I know my [Dm]way is rough and [Am]steep.
But golden [Am]fields lie [Am7/G]out be[Fmaj7]fore me,
Where weary [Dm]eyes [E7]no more shall [Am]weep.

Chorus:
