{title: Amazing Grace}
{artist: John Newton}
{key: Eb}
{time: 3/4}

Intro: [Eb] [Bb7] [Ab] [Eb]

Verse 1:
A[Eb]mazing [Eb/G]grace, how [Ab]sweet the [Eb]sound
That [Cm]saved a [F7]wretch like [Bbsus4]me! [Bb]
I [Eb]once was [Eb7]lost, but [Ab]now am [Eb]found,
Was [Cm]blind, but [Bb7]now I [Eb]see.

Verse 2:
'Twas [Eb]grace that [Eb/G]taught my [Ab]heart to [Eb]fear,
And [Cm]grace my [F7]fears re[Bbsus4]lieved. [Bb]
How [Eb]precious [Eb7]did that [Ab]grace ap[Eb]pear
The [Cm]hour I [Bb7]first be[Eb]lieved.
