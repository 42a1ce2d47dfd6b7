// Chooses tools by what they are, so that no test leans on their order or their number.
import random
import ../plot { Subject }
import ../tools { Tool }

pub fn one_of<T: Copy>(choices: [T], edit rng: random.Rng) -> T {
  copy choices[rng.below(choices.size)]
}

pub fn tool_for(subject: Subject) -> Tool {
  Tool.all.first_where(tool => tool.subject == subject) else panic("no tool draws that")
}

// The saucer changes no picture, and brings the cat.
pub fn picture_tools() -> List<Tool> { Tool.all.filter(tool => tool != :saucer) }
