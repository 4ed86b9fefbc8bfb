// A player's initials in a circle. Their name is always given nearby, so a screen reader skips
// this.
import avatar { Avatar }
import ../../share/typed_text { undirected }

// The mark that sets a right-to-left name apart would be taken for its initial.
pub view Face(name: Str) { <Avatar name={undirected(name)} aria-hidden="true"/> }
