// What the rival has done, as far as it has played.
import ./news
import ./session

pub view RivalsMoves() {
  if session.rival_moves.is_empty() {
    <p class="moves">"The rival made no move."</p>
  } else {
    <ol class="moves">
      for turn, move in session.rival_moves key turn { <li>{news.rivals_move(move)}</li> }
    </ol>
  }
}
