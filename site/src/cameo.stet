// A small round picture of one person.
import ./family { Person }
import ./figure { Figure, head_height }

pub view Cameo(person: Person, age: Int) {
  <svg class="cameo" viewBox="-52 {-head_height(age) - 58} 104 104" aria-hidden="true">
    <Figure look={person.look} age={age} crown={person.role} mood={:glad}/>
  </svg>
}
