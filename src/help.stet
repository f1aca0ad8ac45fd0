// What the help command prints.
import ./accusation { fine_for_failed_accusation, fine_for_fib }

pub fn text() -> Text {
  """
    Four players get eight cards each, from 7 up to A. The highest trump takes a trick, or else the
    highest card of the suit that was led. It's worth 1 point, plus J 1, Q 2, K 3 and A 4. You're
    supposed to follow suit, but nothing stops you fibbing. The highest score after four deals wins.

      join NAME [TABLE]   sit down
      rejoin KEY          take your seat back after losing your connection. You're told your key
                          when the game starts.
      bots                start now, with bots in the empty seats
      QH                  play a card
      pass QH NAME        once a deal, before you play: pass a card face down, and get one back
      pass QH             hand a card back
      look                show the scores, the tricks so far and your hand
      accuse NAME TRICK played CARDS held CARDS
                          cite cards that anyone has played, and cards that you've held in this deal.
                          After "played", a number cites that whole trick: accuse bob 2 played 9H 4
      ready               after the last trick: I have no more accusations
      quit

    An accusation succeeds only if what you cite leaves no way that the play could have been honest.
    The fibber then pays you {fine_for_fib}, and loses the trick if they won it. Otherwise you pay them {fine_for_failed_accusation}.

    """
}
