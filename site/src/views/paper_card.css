.paper {
  padding: 0.6rem 1.1rem 1.25rem;
  border-radius: 4px 22px 4px 4px;
  background: #f4e7c6;
  color: #3b3220;
  font: 0.85rem var(--mono);
  box-shadow: 0 4px 16px #2b200c2e;
}

header, p { display: flex; gap: 0.5rem; justify-content: space-between; padding-block: 0.5rem }
header { border-bottom: 3px double #3b322088 }
p { border-bottom: 1px solid #3b322033; white-space: nowrap }
.times { display: flex; flex-wrap: wrap; gap: 0.25rem 0.4rem; justify-content: end }
.times > * { padding-inline: 0.25rem }
.unpaired { outline: 1px dashed #3b322088; outline-offset: -1px }
mark { background: #e8832a47; color: #27336b }
