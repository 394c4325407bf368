// A dot of sealing wax, which marks the long-silent wherever they're named.
pub view Seal() {
  <span class="seal" role="img" aria-label="long-silent"></span>
}
