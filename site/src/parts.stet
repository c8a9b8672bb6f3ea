// Small views and helpers that several screens use.
import icons { Icon }
import extra/data_table { Query }
import extra/data_table/pagination { Pagination }
import widgets/dialog
import ../../share/status { Status }

// A dialog that holds a form. A stray click outside doesn't close it.
pub view FormDialog(title: Str, on.close, children: view()) {
  <dialog.AlertDialog aria-label={title} class="form-dialog" on.close={on.close()}>
    <div class="stack"><h2>{title}</h2>children()</div>
  </dialog.AlertDialog>
}

// The end of such a form. Its children go before the two buttons.
pub view FormButtons(accept: Str, on.cancel, children: view()) {
  <footer>
    children()
    <button type="button" class="end" on.click={on.cancel()}>"Cancel"</button>
    <button class="primary">{accept}</button>
  </footer>
}

// A table's query, from the parameters that keep it in a screen's address.
pub fn query_of(search: Str, filter: Str, sort: Str, page: Int, page_size: Int) -> Query {
  Query { search, filter, sort, page, page_size }
}

pub view PageLinks(number: Size, count: Size, on.change: Int) {
  if count > 1 {
    <Pagination page={number} page_count={count} on.change={on.change(value)}/>
  }
}

pub view DownloadLink(number: Int, download: Text?, is_quiet: Bool = false) {
  address = safe_href(download else return) else return

  <a
    class="button"
    class.ghost={is_quiet}
    class.small={is_quiet}
    href={address}
    rel="noreferrer"
    target="_blank"
    aria-label="Download build {number}"
  >
    <Icon name={icons.download}/>"Download"
  </a>
}

pub view StatusBadge(status: Status) {
  <span class="badge status-badge is-{status.name}">
    <StatusIcon status={status}/>{status.label}
  </span>
}

pub view StatusIcon(status: Status) {
  match status {
    :working => <Icon name={icons.circle_check}/>
    :regressed => <Icon name={icons.trending_down}/>
    :not_working => <Icon name={icons.circle_x}/>
    :untested => <Icon name={icons.circle_dashed}/>
  }
}
