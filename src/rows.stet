// The rows that the server saves. state.stet has their tables.
import ../share/topics { Topic }
import ../share/words { Title }
import ./timeline { Timeline }

pub data Heading { title: Title, topic: Topic }
pub data Rule { heading: Heading, timeline: Timeline }
