select { width: auto; max-width: 16rem; text-overflow: ellipsis }
.control { display: flex; flex-wrap: wrap; align-items: center; gap: 4px 10px }

@media (max-width: 440px) {
  .segmented { flex-wrap: wrap }
  .segmented button { padding-inline: 8px; font-size: 0.8rem }
}
