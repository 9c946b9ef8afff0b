// A label source that asks a web service. The program chooses its address and credentials, by
// lending a `grants.Site`.
//
//     GET /labels?cursor=41
//     {"labels":[{"id":"order-7","outcome":"positive"}],"cursor":"42","has_more":false}

pub module

must only panic explicitly

import grants
import tasks
import ./calibrator { LabelPage, LabelSource }

pub data HttpLabels {}

pub HttpLabels is LabelSource {
  fn fetch(self, cursor: Str) -> LabelSource.fetch uses Clock, Site, tasks {
    page = grants.site("labels").get_json<LabelPage>("/labels?cursor={cursor}") catch e {
      return if tasks.is_canceled() { :canceled } else { :failed(e.operator_message()) }
    }

    :page(page)
  }
}
