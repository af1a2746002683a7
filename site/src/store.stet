// The open project, which is saved in the browser and is the same in every tab.
import storage
import ./private/project { Project }
import ./private/sample { sample_project }
import ./rules/choosing { Wish, grant }

live saved = storage.slot<Project>("project", sample_project())

pub live quote = @saved.value.quote
pub live heading = @saved.value.heading

pub fn choose(wish: Wish) {
  @saved.change(project => if grant(project.quote, wish) is some(next) { project.quote = next })
}

// This has the costs in it, so package.stet lets only the studio's files call it.
pub fn private_project() -> Project { @saved.value }

// The same limit applies here, since `revised` is given the costs.
pub fn revise<E>(revised: pure fn(Project) -> Project fails E) fails E {
  @saved.change(project => project = revised(project))
}
