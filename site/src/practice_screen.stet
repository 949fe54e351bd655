// The drill.
import ./layout { Heading, Shell }

view PracticeScreen() at "/" in Shell {
  <Heading title="Practise" about="There's nothing to practise yet."/>
}
