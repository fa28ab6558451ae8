.camera { transition: transform 1.1s cubic-bezier(0.5, 0, 0.2, 1); }
.insides { transition: opacity 0.8s; }
.hidden { opacity: 0; }
.tag { color: var(--soft-ink); animation: appear 0.9s; }
.tag.current { color: var(--brass); }
.tag line { stroke: currentColor; stroke-width: 2; }
.tag circle { fill: currentColor; stroke: var(--night); stroke-width: 2; }
.tag rect { fill: var(--night); stroke: currentColor; stroke-width: 2; }
.tag text { fill: currentColor; font-size: 23px; font-weight: 700; text-anchor: middle; }

@media (max-width: 600px), (max-height: 520px) {
  .plate { transform: scale(1.45); }
}
