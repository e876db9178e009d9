# Notes

## Open questions about the spec
- **Which fixed order?** It's taken to be from the smallest doll outward, so that each note works on what the notes inside it left.
- **What does it mean to reverse the will?** Undoing it would leave the heirlooms with no heir, so its list of heirs is read backward. Reversing any other note undoes it, even if that note is a reversal.
- **Who gets the other half of a gift?** The note's writer. An heirloom can't be cut, so every second one moves, counting from the most valuable.
- **Why would anyone tell the truth, or lie?** The spec puts nothing at stake on a claim, and the last two claims can't mislead any writer. So relatives may challenge a claim before the opening, for points.
- **May a computer remember earlier rounds?** The spec's list of what a relative may use is read strictly, so it knows neither the scores nor who has lied before.

## Rules that must always hold
1. Notes take effect in one fixed order, from the smallest doll outward.
2. Every heirloom ends with exactly one heir.
3. A sealed note never changes, and nor does the claim that was made about it.
4. Nobody peeks: a relative chooses using only their own cards, the note they saw and the public claims.
5. Nobody seals a note that they weren't dealt.
6. An honest claim never costs its writer a point.
7. Everyone sits in every seat once in a game.
